name,j1,j2,j3,j4,j5,j6,note
HOME_1,0,0,0,0,90,0,
HOME_2,90,0,0,0,90,0,old fixture
P12,170,25.5,40,0,-35.2,180,
P123,35.1,42,18.75,12,-0.8,90,seam start
P124,36.4,131.5,17.9,12,22.4,90,seam end
