module seriescount

go 1.24
