Fireplace opening
Bedroom run
Bend behind the wall
Attic run
Chimney pot
