game/boot.scene -> levels/harbor/harbor.scene, characters/wren/wren.prefab, music/main_theme.ogg
levels/harbor/harbor.scene -> levels/lighthouse/lighthouse.scene, art/harbor/docks.mesh
levels/harbor/harbor.scene -> art/common/water.mat
levels/lighthouse/lighthouse.scene -> levels/harbor/harbor.scene, art/lighthouse/tower.mesh
levels/sunken_abbey/abbey.scene -> crypt.scene, abbey.lightmap, art/abbey/nave.mesh
levels/sunken_abbey/abbey.scene -> characters/abbot/abbot.prefab, art/common/water.mat
levels/sunken_abbey/crypt.scene -> abbey.scene, art/abbey/tombs.mesh, music/abbey_choir.ogg
levels/frost_pass/frost_pass.scene -> art/frost/glacier.mesh, art/ruins/mossy_stone.mat
levels/frost_pass/frost_pass.scene -> characters/yeti/yeti.prefab, sfx/steps/step_snow_01.wav
levels/test/greybox_dave.scene -> art/test/checker.png, characters/wren/wren.prefab
art/common/water.mat -> water_normals.png
art/harbor/docks.mesh -> docks.png
art/lighthouse/tower.mesh -> tower.png
art/abbey/nave.mesh -> nave.png, art/ruins/mossy_stone.mat
art/frost/glacier.mesh -> glacier.png
art/ruins/mossy_stone.mat -> mossy_stone.png
characters/wren/wren.prefab -> wren.mesh, portraits/wren_happy.png, sfx/steps/step_wood_01.wav
characters/abbot/abbot.prefab -> portraits/abbot_stern.png
characters/yeti/yeti.prefab -> yeti.mesh, portraits/yeti_angry.png
bosses/kraken/kraken.prefab -> kraken.mesh, art/common/water.mat
bosses/kraken/kraken.mesh -> kraken.png
prototypes/fishing/pond.scene -> rod.prefab, fish.mesh, art/common/water.mat
prototypes/fishing/rod.prefab -> catch.ui
prototypes/fishing/catch.ui -> pond.scene
trailer/expo_2019.timeline -> flythrough.mp4, logo_old.psd, levels/harbor/harbor.scene
