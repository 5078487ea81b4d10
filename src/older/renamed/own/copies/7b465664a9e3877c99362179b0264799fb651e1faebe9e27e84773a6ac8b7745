ö	¡ß0P;Gcart.pyÂ©ý¤X õünÜpHÄ¶ÂOÕƒóK³.‹ÂLUX¾#¹i‚: