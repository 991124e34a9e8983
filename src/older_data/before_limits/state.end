
3053854069 7944 18 2 4021
