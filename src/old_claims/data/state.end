
578326191 15493 26 2 4770
