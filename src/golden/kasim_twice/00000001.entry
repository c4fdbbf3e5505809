Á„>'{ÓßúaáœèÖ™k~WêÈfz³µA¦ž×ð9‚×)›–¡üBBR1ƒl-únjˆCBusCAnaLGBAAA2600001…2vk-–Ž¹ØÇHTunewaveKKasÄ±m 2026â¡Ì9Bvkâƒl-únjˆCBusCAnaLGBAAA2600001