N.8\ ÷"æ…žƒThÔ¾óâF¡¢7ï%Ÿ7]›I\”y‚×)›–¡üBBR1ƒl-únjˆCBusCAnaLGBAAA2600001…2vk-–Ž¹ØÇHTunewaveEKASIMÈ¡Ì9BvkÈƒl-únjˆCBusCAnaLGBAAA2600001