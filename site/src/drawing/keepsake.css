.keepsake { display: block; width: 100%; fill: url(#dye) }
