
2559493747 18103 30 2 6645
