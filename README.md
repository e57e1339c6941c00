# Denim Fade Designer

Paints creases and worn patches for a laser to fade onto jeans.
