_Ç^!"ö û½òþtZUŸuÚjtû„˜²ÖŸ¬Ê	Â‚×)›–¡üBBR1ƒl-únjˆCBusCAnaLGBAAA2600001„2vk-–ØÇHTunewaveB42â¡Ì9Bvkâƒl-únjˆCBusCAnaLGBAAA2600001