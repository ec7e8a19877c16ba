BUD BAY FRY LAD 0021 1002 0210 2100
HAT WIT TUB HEM 1002 0201 2010 0120
ACE BAR SUN TUG 2100 0201 0012 1020
FUN RAY LOW FIG 1002 0021 0210 2100
TWO NOD PEN WIT 2001 1020 0102 0210
BID PEA SUN CAT 0102 0021 2010 1200
WIG TAG ERA BAD 1020 2100 0201 0012
SKI HUB GUT NAP 1200 0021 0102 2010
FIX WET SAY BUN 1020 2001 0210 0102
RUN MAN DOT ELF 1020 0201 2100 0012
SAP RAM WED FLY 2010 0201 0120 1002
RUG TAR HIP FIG 2001 0102 0210 1020
KIT AGE WAR AGO 0102 0021 2010 1200
EAT OAR WIN BUS 1020 0012 0201 2100
AGE SAP INN TAB 0012 0201 2100 1020
KIT NEW LOG RUB 1002 0021 2100 0210
SIN GUM ASH YOU 2001 1101 0111 0120
FIN SLY PUP TEN 1101 0102 1110 1020
ELK DIM BAN PAN 1101 1020 0102 1110
VAT SKY USE ARM 0012 1110 1011 1200
BIT ICE INN USE 2001 0210 1011 0111
TAR FLU PEA WEB 0201 2010 1011 0111
LAB JET MUD WET 1101 0201 1011 1020
ORB ODD HUB WET 0210 1002 1110 1011
YOU LAP CUT HOW 0111 1101 0021 2100
ASK THE WHO FIT 0021 1011 1200 1101
AGO SET ARM LAB 2001 0111 1011 0210
DEW HIP JAM BAD 0111 1101 0021 2100
NOW CUB FEE HUT 2010 0201 0111 1011
PAL JOB FUR TIN 1011 2001 0210 0111
BUG WIN VAN BOW 0111 1101 1011 1110
INN JAB MAT PIE 1110 1011 1101 0111
SPY JAB OAT INK 1110 1101 0111 1011
CUT JAW HAY RIG 0111 1101 1110 1011
VAN TUB SEW TIN 0111 1011 1110 1101
TOY YAK ROT ALL 1011 1110 0111 1101
CAP RIG HUT OFF 1101 1011 0111 1110
WAR BOX NUT RED 1101 1110 1011 0111
SAW JOB FLU DEW 0111 1101 1110 1011
TUB VOW TIE SEW 1011 1101 1110 0111
