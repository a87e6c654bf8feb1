game/boot.scene                          2 MB
levels/harbor/harbor.scene               38 MB
levels/lighthouse/lighthouse.scene       44 MB
levels/sunken_abbey/abbey.scene          41 MB
levels/sunken_abbey/crypt.scene          27 MB
levels/sunken_abbey/abbey.lightmap       164 MB
levels/frost_pass/frost_pass.scene       33 MB
levels/test/greybox_dave.scene           9 MB
art/common/water.mat                     1 MB
art/common/water_normals.png             48 MB
art/harbor/docks.mesh                    96 MB
art/harbor/docks.png                     120 MB
art/harbor/docks_FINAL_v2 copy.png       119 MB
art/lighthouse/tower.mesh                88 MB
art/lighthouse/tower.png                 112 MB
art/abbey/nave.mesh                      92 MB
art/abbey/nave.png                       118 MB
art/abbey/tombs.mesh                     36 MB
art/frost/glacier.mesh                   104 MB
art/frost/glacier.png                    96 MB
art/ruins/mossy_stone.mat                1 MB
art/ruins/mossy_stone.png                86 MB
art/test/checker.png                     4 MB
characters/wren/wren.prefab              3 MB
characters/wren/wren.mesh                54 MB
characters/abbot/abbot.prefab            12 MB
characters/yeti/yeti.prefab              2 MB
characters/yeti/yeti.mesh                58 MB
bosses/kraken/kraken.prefab              3 MB
bosses/kraken/kraken.mesh                72 MB
bosses/kraken/kraken.png                 64 MB
portraits/wren_happy.png                 6 MB
portraits/abbot_stern.png                5 MB
portraits/yeti_angry.png                 6 MB
prototypes/fishing/pond.scene            14 MB
prototypes/fishing/rod.prefab            2 MB
prototypes/fishing/catch.ui              1 MB
prototypes/fishing/fish.mesh             45 MB
trailer/expo_2019.timeline               4 MB
trailer/flythrough.mp4                   210 MB
trailer/logo_old.psd                     45 MB
music/main_theme.ogg                     31 MB
music/abbey_choir.ogg                    24 MB
sfx/steps/step_wood_01.wav               2 MB
sfx/steps/step_snow_01.wav               2 MB
sfx/steps/step_sand_01.wav               3 MB
