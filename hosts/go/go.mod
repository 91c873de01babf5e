module putwall

go 1.22
