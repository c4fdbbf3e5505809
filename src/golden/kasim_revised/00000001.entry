ƒ?é_£
?›Dë@«X««5zj-Î}ßŽ<Ð!ã‚×)›–¡üBBR1ƒl-únjˆCBusCAnaLGBAAA2600001…2vk-–Ž¹ØÇHTunewaveFKasÄ±md¡Ì9Bvkdƒl-únjˆCBusCAnaLGBAAA2600001