åûŽÄÀ(¤ó"Ð6gp`Ú…–ˆ;S”DŠ­è{ÔÐ†‚×)›–¡üBBR1ƒl-únjˆCBusCAnaLGBAAA2600001„2vk-–ØÇHTunewaveD0042â¡Ì9Bvkâƒl-únjˆCBusCAnaLGBAAA2600001