DEF cell()
  DECL E6POS ABOVE, BACK
  PTP home_1 ; was HOME_2
  ABOVE = P12
  CIRC ABOVE, XEND, CA 90
END
