२०८३ पुस
वडा नं. ३
७ ००१२
२ १२७०
५ ५४५१
९ मिटर फेरियो ३१४० ० १८
ward 1
2 २1005
4 locked, gone to Pokhara
