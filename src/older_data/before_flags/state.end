
3089491368 13077 26 2 4021
