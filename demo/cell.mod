PROC main()
  VAR robtarget pAbove;
  pAbove := Offs(p12, 0, 0, 50);
  MoveJ pAbove, v500, z10, tGun;
  ! MoveL P124, v100, fine, tGun;
  MoveC P12, Offs(pEnd, 0, 0, 5), v100, fine, tGun;
ENDPROC
