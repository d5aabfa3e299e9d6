generate read rates.csv
generate write gen/rates.tmp
generate rename gen/rates.tmp gen/rates.h
compile read main.c
compile read /usr/include/stdio.h
compile missing rates.h
compile read ../gen/rates.h
compile read money.h
compile write /tmp/cc81x.s
compile write ../obj/main.o
link read /work/ledger/obj/main.o
link read gen/rates.h
link write ledger
