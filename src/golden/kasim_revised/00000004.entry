æè*HZìÑdš3BÇ:k0Jä'jl‰%9¦é9¼‚×)›–¡üBBR1ƒl-únjˆCBusCAnaLGBAAA2600001…2vk-–Ž¹ØÇHTunewaveFKASÄ°M ¡Ì9Bvk ƒl-únjˆCBusCAnaLGBAAA2600001