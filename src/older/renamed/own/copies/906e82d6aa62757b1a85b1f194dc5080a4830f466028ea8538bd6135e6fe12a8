БЎ	в▀0P;Ganswers┬й¤дX У-╕Ы7y%Ю╪E╗m∙,hЬ'vK?│·їФZ╧Gcart.py┬й¤дX ШmОFЫ>
d╟┴ль┴Чh:╡H╔<X╫Ю}ЮV╡ц