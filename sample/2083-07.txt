२०८३ कात्तिक
वडा ३
७ ९९२०
२ १२४०
५ ४४९०
९ ३०८५
ward 1
2 20410
4 0735
6 6390
