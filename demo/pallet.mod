MODULE Pallet
  PERS robtarget pCalc:=[[0,0,0],[1,0,0,0],[0,0,0,0],[9E9,9E9,9E9,9E9,9E9,9E9]];
  PROC main()
    pCalc:=Offs(P12,0,0,50);
    MoveC pTmp1, pCalc, v100, fine, tGun;
  ENDPROC
ENDMODULE
