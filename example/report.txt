Steps that work by luck (2)
  missing-order: compile uses gen/rates.h, which generate writes, and nothing puts generate before compile
    trace line 3: generate rename gen/rates.tmp gen/rates.h
    trace line 7: compile read ../gen/rates.h
  missing-order: link uses gen/rates.h, which generate writes, and nothing puts generate before link
    trace line 3: generate rename gen/rates.tmp gen/rates.h
    trace line 12: link read gen/rates.h

Stale-output risks (3)
  missed-rebuild: compile uses gen/rates.h, and a change to that wouldn't rebuild compile
    trace line 3: generate rename gen/rates.tmp gen/rates.h
    trace line 7: compile read ../gen/rates.h
  missed-rebuild: compile uses src/money.h, and a change to that wouldn't rebuild compile
    trace line 8: compile read money.h
  missed-rebuild: link uses gen/rates.h, and a change to that wouldn't rebuild link
    trace line 3: generate rename gen/rates.tmp gen/rates.h
    trace line 12: link read gen/rates.h

Lookups that found nothing (1)
  failed-lookup: compile looks for src/rates.h, and creating that wouldn't rebuild compile
    trace line 6: compile missing rates.h

Unused declarations, which are left in place (1)
  unused-input: from start to end, compile never touches its input src/legacy.h
    trace line 4: compile read main.c
    trace line 10: compile write ../obj/main.o

Proposed additions (2)
  extend compile
    in gen/rates.h  # trace lines 3, 7
    in src/money.h  # trace line 8

5 problems in 3 traced steps, with 0 to fix by hand. Discounted 2 private temporary files.
