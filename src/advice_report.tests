expect make_line(1, 1) == "MAKE: 1 garment, and no fewer would do.\n"
expect make_line(35, 30) == "MAKE: 35 garments, though as few as 30 might do.\n"
expect make_line(1200, 1199) == "MAKE: 1,200 garments, though as few as 1,199 might do.\n"
