
3956087890 10523 16 2 4951
