sfx/steps/step_{surface}_%02d.wav  # footsteps.lua:41
portraits/{speaker}_{mood}  # dialogue.lua:118
"bosses/" .. id .. ".prefab"  # arena.lua:7
