ö	¢ß0P;GanswersÂ©ı¤X “-¸›7y%ØE»mù,hœ'vK?³úõ”ZÏGcart.pyÂ©ı¤X õünÜpHÄ¶ÂOÕƒóK³.‹ÂLUX¾#¹i‚: