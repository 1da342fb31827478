module parish/scripture

go 1.24
