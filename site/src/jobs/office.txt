RIND CHEF WELD WEEP 0022 2020 0202 2200
SOLD BIRD FULL CLIP 2020 2200 0202 0022
NOSE HELP CLAN NINE 2020 0202 2200 0022
KEEN PILL RACK HOWL 0022 2002 2200 0220
VAIN TORN PURE VEIN 0202 0220 2002 2020
WINE GRIT VEIL PROP 2002 0022 0220 2200
BEAM GOAL YEAR FEET 2200 0220 0022 2002
PLOW FUEL CROW NECK 0202 2200 2020 0022
FALL DIET PILL TUSK 2200 0202 0022 2020
KISS FLAP CORK STIR 0022 0202 2020 2200
FLAW SOAR WEEK GRIP 2002 2200 0022 0220
VETO BAIL ZOOM PANE 0202 0220 2002 2020
GIRL PLUG COPY FELT 0022 2020 0202 2200
SLIP TIDY WISH PEAR 0202 0022 2020 2200
HYMN KNOB LOAF LACK 0220 2200 0022 2002
LIFE NOUN HOOK HOPE 2200 2020 0202 0022
HERD UNIT CLAN TEXT 0112 0031 2200 2101
NUMB CARE CLIP BALL 1021 1210 0013 2200
NONE SORE ZINC GAME 0112 1201 3100 0031
HORN FINE WARN LIME 0211 0220 2011 2002
WICK AREA DISH DUTY 1012 1210 0022 2200
BROW PARK CHEW PULL 0130 3001 1102 0211
HUNT SNUG WOOL FLAW 1210 2011 1003 0220
VIEW TUSK BORN SUNK 0022 2110 2200 0112
SOAR HOOF ROAR FUEL 3100 0112 0022 1210
BEND THIN KNOB TUCK 1210 0112 0022 3100
SELL WORN FORT FUSS 1210 2101 1030 0103
BEAR PAIR HOOD SHIN 0022 2200 1201 1021
EDGE PORK RANK THAW 2110 1003 0310 1021
NUMB FORK TELL CAMP 1021 0301 1102 2020
RINK GREW MILK FONT 1120 2011 1012 0301
BORN DOVE FOLK HANG 2101 1012 1201 0130
HOOK TYPE GULF RAID 1012 0310 1021 2101
LURK WHAT HAVE TOLL 0211 1102 0121 3010
SCAR MEMO FEET BANG 2101 0211 1102 1030
COVE FUND FIZZ TOLL 2101 0112 1030 1201
CENT KICK DUTY GRID 0022 1210 1102 2110
BEAM NEXT TOOK FARM 1201 2110 0031 1102
ROCK WING WITH WELL 1102 0130 2011 1201
ROOM WEAK PULL ROOF 1021 1300 2011 0112
