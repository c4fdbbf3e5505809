Ÿn(Ý•ÍNªtÕ‚Ø˜Æ[‰ZèÇ¥ÃÆ;Áº9bƒ2Ž¹÷þFkÄ±yÄ±X 0œŒ®Þùð°Íô45åïkÝ°€†¥ÒGÅù®¶%A1