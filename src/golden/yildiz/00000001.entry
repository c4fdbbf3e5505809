Ð3Åô+P,Ô
ëÍÚ^"ö:ÙÀÚó÷ˆÜ“âacÜp+‚×)›–¡üBBR1ƒl-únjˆEIÅžIKFYILDIZLGBAAA2600001…2vk-–Ž¹ØÇFKÄ±yÄ±A1X¢Ì9Bvkƒl-únjˆEIÅžIKFYILDIZ@Èƒl-únjˆEIÅžIKFYILDIZLGBAAA2600001