module power/periods

go 1.24
