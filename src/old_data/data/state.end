
4069605478 14253 25 2 4660
