number,name,program,place,reply
1,Ana,Medicine,general,accept
2,Ben,Nursing,general,withdraw
3,Cleo,History,general,
4,Dev,Nursing,rural,accept
5,Eli,,,
