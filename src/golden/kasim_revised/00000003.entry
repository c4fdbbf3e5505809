‹¿ûuåˆ|#,4çü›ê®L¬xyüéhlnH~ '‚×)›–¡üBBR1ƒl-únjˆCBusCAnaLGBAAA2600001…2vk-–Ž¹ØÇHTunewaveFKasÄ±m¡Ì9Bvkƒl-únjˆCBusCAnaLGBAAA2600001