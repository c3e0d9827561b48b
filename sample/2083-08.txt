२०८३ मंसिर
वडा ३
७ ९९६५
२ ढोका बन्द
५ ४५२०
९ ३१२०
ward 1
2 20700
4 0758
6 6485
