Fireplace opening    | satisfactory | swept, and the damper works
Bedroom run          | defective    | liner cracked 2 m above the hearth
Bedroom run          | satisfactory
Bend behind the wall | partly seen  | a bird's nest stopped the camera
Attic run            | inaccessible | the attic hatch was locked
