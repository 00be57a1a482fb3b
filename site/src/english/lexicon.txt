A-bra-ham AB-sa-lom AL-le-LU-ia A-MEN A-saph BA-by-lon BA-shan BEN-ja-min BETH-le-hem CA-naan
CHE-ru-bim E-den E-dom E-gypt em-MA-nu-el E-phra-im EPH-ra-tah E-thi-O-pi-a GI-le-ad HAL-le-LU-jah
ho-SAN-na im-MA-nu-el IS-ra-el IS-ra-el-ite je-HO-vah je-RU-sa-lem JES-se JE-sus JO-seph ju-DE-a
KA-desh LE-ba-non le-VI-a-than ma-NAS-seh mel-CHI-ze-dek mes-SI-ah MO-ab MO-ses NAPH-ta-li PHA-raoh
phi-LIS-ti-a PHI-lis-tine PHI-ne-has SA-lem SE-lah SE-ra-phim SHE-ol SI-nai SI-on SO-lo-mon
TAR-shish YAH-weh ZE-bu-lun

AF-ter-ward al-LOW al-MIGH-ty al-READ-y al-THOUGH AL-to-GE-ther a-NO-ther A-ny-one A-ny-thing
A-ny-where BRIDE-groom DOOR-keep-er down-SIT-ting E-ver-LAST-ing E-ver-MORE EV-ery EV-ery-one
EV-ery-thing EV-ery-where E-vil-DO-er EYE EYE-lid EYE-sight FIRST-born FORE-fa-ther FORE-head
fore-TELL fore-TOLD for-EV-er for-EV-er-MORE hence-FORTH here-AF-ter here-IN her-SELF him-SELF
HOME-land HON-ey-comb HOUSE-hold HOUSE-top how-EV-er IN-to IN-ward it-SELF LIFE-time LIKE-wise
long-SUF-fer-ing LOV-ing-KIND-ness more-O-ver my-SELF NE-ver-the-LESS NOT-with-STAND-ing OFF-spring
ON-to our-SELVES out-STRETCH O-ver-CAME O-ver-COME O-ver-FLOW O-ver-LOOK O-ver-SHA-dow O-ver-TAKE
O-ver-TAK-en O-ver-THREW O-ver-THROW O-ver-THROWN O-ver-WHELM SAFE-guard SOME-one SOME-thing
SOME-time SOME-where STORE-house thanks-GIV-ing them-SELVES there-AT there-BY THERE-fore there-IN
there-OF there-ON there-WITH THREE-score through-OUT thy-SELF to-DAY to-GE-ther to-MOR-row to-NIGHT
to-WARD UN-de-FILED UN-der-NEATH UN-der-STAND UN-der-STOOD un-SEARCH-a-ble UN-to up-HELD up-HOLD
up-LIFT up-ON UP-right up-RIS-ing UP-roar UP-ward UT-ter-most what-EV-er WHAT-so-EV-er when-EV-er
where-AS where-BY WHERE-fore where-IN where-OF wher-EV-er where-WITH WHERE-with-AL who-EV-er
WHO-so-EV-er with-IN with-OUT YES-ter-day your-SELF your-SELVES

A-ged be-LOV-ed BLESS-ed CROOK-ed DOG-ged HA-tred HUN-dred JAG-ged KIN-dred NA-ked RAG-ged RUG-ged
SA-cred WICK-ed WRETCH-ed

a-BO-mi-na-ble ac-CEPT-a-ble ac-KNOW-ledge AD-ver-sa-ry a-FAR AISLE al-LOT A-mi-a-ble AN-chor ap-PLY
A-re-a ar-REST AR-ro-gance AR-ro-gant a-TONE at-TAIN BE-ing BE-ne-fit be-YOND BOUN-te-ous BUSI-ness
BU-sy CE-le-brate CE-re-mo-ny CIR-cum-stance COM-fort COM-fort-er com-PAN-ion COM-pa-ny COM-pass
com-PEL CON-duct CON-flict CON-quer CON-quer-or con-TIN-ue CON-tra-ry CON-trite COR-net COUN-sel-lor
COUN-se-lor COV-et-ous cre-ATE cre-A-tion cre-A-tor CRU-el-ty DE-cent de-FILE de-FY de-LIV-er-ance
de-LIV-er-er de-NY DES-ert de-TER-mine de-TEST de-THRONE DEV-il DI-a-dem DI-a-mond DIF-fer-ent
di-RECT DIS-ap-POINT di-SCI-ple DIS-ci-pline dis-EASE dis-OWN dis-QUI-et DIS-tance di-VIDE di-VINE
do-MAIN do-MIN-ion EAR-nest EM-pire en-DUR-ance EN-e-my en-THRONE EN-trance en-VEL-op es-CAPE
es-TAB-lish es-TATE es-TEEM EVE-ning ex-AM-ine ex-CEL EX-cel-lence EX-cel-len-cy EX-cel-lent
EX-e-cute EX-ile ex-PEL FA-vor-a-ble FA-vour-a-ble FIE-ry FOR-eign FOR-eign-er FOR-est FOR-tress
FOR-tune ful-FIL ful-FILL GOV-er-nor HAR-vest HON-est HON-or-a-ble HON-our-a-ble i-DE-a il-LU-mine
i-MAG-ine im-PA-tient IN-cense IN-fant in-HAB-it in-HAB-i-tant in-HER-it in-HER-i-tance
in-NU-mer-a-ble IN-stru-ment IN-ter-est IS-land ISLE JEAL-ous-y JEW-el JU-bi-lee la-MENT LIB-er-ty
LIGHT-ning main-TAIN MA-jes-ty MAN-i-fest man-KIND MAR-vel-lous MES-sen-ger MI-nis-ter MIS-chief
MI-se-ry MOD-est MUL-ti-ply NE-ces-sa-ry NOTH-ing o-BEY o-MIT o-PIN-ion or-DAIN pa-VIL-ion PER-fect
PER-fume PER-il PER-se-cu-tor PLEN-te-ous PO-em pol-LUTE pos-SESS post-PONE PO-ver-ty PRAYER
PRE-cept PRES-ence PRES-ent PRIEST pro-FANE PRO-fit PROM-ise PROPH-e-cy PROPH-et PRO-verb PUR-chase
PUR-pose re-AL-i-ty re-BEL re-BEL-lion re-BEL-lious RE-com-pense REF-uge RE-fu-GEE re-LY re-PLY
re-QUEST RES-cue RE-spite RIGH-teous SAFE-ty SANC-tu-a-ry SAT-is-fy SAV-ior SAV-iour se-CURE
SEP-ul-chre se-RENE se-VERE SHEP-herd sin-CERE SO-li-ta-ry SOV-ereign SUB-ject SUB-stance suc-CEED
suc-CESS sup-PLY su-PREME SUR-face TAB-er-na-cle TEETH TEM-pest TES-ti-mo-ny tra-VAIL TRI-umph
tri-UM-phant u-NIQUE u-NITE un-LESS un-TIL VINE-yard VOL-un-ta-ry WOR-ship-per
