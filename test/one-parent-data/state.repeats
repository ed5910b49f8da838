µÝê©A¸ÍîÊœÆÕp™)«ô]61ì²4ãoûaªÚ?„