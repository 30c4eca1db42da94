module example.com/safeload

go 1.22
