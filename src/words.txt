a Abe able about above ace acid acre act Ada Adam add age ago ah aha aid aide ail ailed aim air ajar
Al alas ale alert alien all ally aloe aloft alone also altar am amen amid amiss among Amy an and
anger angle animal Ann Anna ant any apart ape apple apron apt arc arch are area arena aria arid ark
arm aroma around art as ash Asia aside ask asleep asp at ate atlas atom attic aunt Ava avid avoid
awake aware away awe axe
baby back bad bag bait bake bald ball ban banana band bank bar bard bare bark barn baron base basin
bat bath baton bats bay be beach bead beam bean bear beast bed bee beer beg began bell belt Ben bend
best bet bib bid big bin birch bird bit bite black blue boat bob bog boil bold bolt bomb bone book
boot border bore born borrow boss bottle bow bowl box boy brag brave bread brew bridge brim bud bug
buns burn bus but buy by
cab cabin cafe cage Cain cake call calm came camel camp can canal candle cane canoe cap cape car
card care cargo carrot cart case cast cat cats cave cedar cellar cider cigar cite city civic claim
clam clay climb clock cloud coal coat cod code coil coin cold colt come comet cook cool copper coral
cord core corn cost cot cow crab crew crow cry cub cup cure cut
dab dad dairy dam dames damn damp Dan dance dare dark dart data date dawn day dead deaf deal dear
debut decaf decal deed deem deep deer defer deified Delia deliver delivered demand demands demo
demon den denial denied denim Dennis dens dent deny depot desert desire desires desserts devil
devils dew dial dialog Diana diaper dice did die dies diet dig digs dim dime din dine diner dines
dip dire dirt diva dive do dock dodo doe does dog dogma dogs doll dome don done don't doom door dose
dot dote dots dove down drab drag dragon drama draw drawer drawers drawn draws dream dress drew
drill drip drive drone drool drop drowsy drum dry dual dub duck dud due duel dug dumb dune dusk dust
each eager eagle ear earn ears earth ease east eat eats ebb echo Ed Eden edge edit editor edits Edna
eel eels egad egg ego eh elated Elba elbow elder elf Eli elite elk Ella elm else ember Emil emir
emit emits Emma emu end enemy Enid enter epic era erase ere erode Eros err error Eva evade evades
Eve even event ever every evil ewe exit eye eyes
face fact fade fail fair fall fame fan far farm fast fat fate fear feast fed fee feeble feed feel
feline felines fell felt fen fern few field fig file fill film fin find fine fir fire fired first
fish fit five flag flat flee flog flow flower fly foe fog fool foot for forest fork form fort fossil
fowl fox free fret frog from frost fun fur
gab gag gain gal gala gale game gap garden gas gate gateman gave gear geese gel gem get ghost giant
gift gig gin girl give glad glass glen glow gnat gnaw gnome gnu go goal goat god goddess gods goes
gold golf gone gong good goose got grab grain gram grape grass grave green grew grin grub gulp gum
gums gun gut gym
ha had hag hah hail hair Hal half hall halt ham hammer hand hang Hannah hard hare harp harpoon has
hat hate have hay he head hear heart heat held hell help hem hen her herb herd here hero hey hi hid
hide hill him hip his hit ho hoe hog hold hole home honey hoop hop hope horn horse hot hotel hour
how hub hug huh hum hut
I Ian ice icon I'd Ida idea idle idol if igloo ill I'm image imp in ink inn into ion Ira ire iris
iron is isle it item its I've ivy
jab jade jam jar jaw jet jewel job jog joke joy jug just
kayak keel keen keep keeps keg kept key kid kill kin kind king kiss kit kite knee knits knob knock
knot know
lab lace lad ladder lady lag lager laid lair lake lamb lame lamina lamp land lane lantern lap laser
last late later lava law lay lazy lead leaf lean leap leased led ledge lee leek leer left leg lemon
lemonade lemons lend Leo Leon leper lepers less let lets letter level lever liar liars lid lie lied
lies life lift light like lime line lion lions lip lips Lisa list lit live lived liver lives llama
load loaf loan lob lock lode log lone lonely long look loom loop loops loot looted looter loots lord
lore lose loss lost lot loud love low luck lug
ma mad madam made mail main make male mall mama man many map maps mar mark Mars mart mask mass mat
mate maw may maze me meal mean meat medal meet meets Meg melon melons melt memo men mend menu mere
mesa mess met metal mice mid middle might mild mile milk mill mime mind mine miner minim mint mire
mirror miss mist mix moan moans moat mob mode model mole mom money monk mood moody moon moor mop
more moss most motel moth motor mouse move mow much mud mug mule mum murder muse music must mute my
myth
nab nag nail name named names nametag Nan Naomi nap naps Nat near neat neck Ned need Neil neon nerd
Nero nest net nets never new news next nib nice night nil Nile nine nip nips nit no noble nod nods
Noel noise nomad none nook noon nor Nora north nose not note noted notes noun novel now nub nun
nurse nurses nut nuts
oak oar oat oats obey ocean odd ode odor of off often ogre oh oil old olive omen omit on once one
onion only onset onto onward ooze oozy opal open opera opt or oral orange orb order ore organ Oslo
other otter Otto our out oval oven over ow owe owl own ox ozone
pa pace pacer pack pad page paid pail pain pair pal pale palm pals Pam pan Panama panda panel panic
pans paper par park part parts party pass past pasta pat path paw paws pay pea pear peek peel peels
peep peg pen pep per Peru pest pet petal pets pick pie pier pig pile pill pilot pin pine pins pip
pipe pirate pit plan plane planet plant plate play plot plug plum pod poem poet pole polo pond pony
pool pools poor pop port ports pose post pot pots press pride prod pull pun pup pupils pure push put
queen quest quiet quit
race racecar radar radio raft rag rage raid rail rails rain raise raj rake ram ramp ran rang range
rap raps rare rat rate rats rave raven raw ray read real reap rear rebel rebut recap red redder
redraw reed reef reel refer regal reign reined relate related relit remit rent repaid repel repels
reset rest retool revel revered reviled reviles reviver revolt reward rewards rib rice rid ride
rider rides rig right rim ring riot rip ripe rise risen rises rite rival river road roam roar rob
robe robed robot rock rod rode roll Roma Rome Ron roof room root rope rose roses rot rotator rote
rotor rots round row Roy rub rude rug ruin rule rum run runs rural rust
sad safe sag saga sagas sage said sail sailor salad salami sale salt Sam same sand sane sang
sanitary sap Sara sat save saves saw say sea seal seals seam seas seat secret see seed seek seem
seen seer sees self sell sells semi senator senators send sends senile sent serif set sets sew shade
she shed sheep shell ship shoe shop shovel show shy Sid side sides sigh sign silk silo silver sin
sing sinned sins sip sir sire siren sis sit site sits six ski sky slab slag slam slams slap slaps
slate sled sleek sleep sleeps sleet sleets slid slim slip slips slipup slit sloop slop slope slot
slots slow sly small smart smile smug snack snail snake snap snaps snip snips snoop snoops snore
snores snot snow snub snug so soap sob sod soda sofa soft soil solar sold sole solo solos some son
song sons soon sore sores sort soul soup sour sow spa space spacer spade spam span spans spar spark
spat speed speeds spider spin spins spirit spit spits spool spoon spoons sports spot spots spy stab
stabs stack stag stage stags stair stale star stare stars start state stats stay steam steel steep
stem stems step steps stew stews still sting stink stir stirs stole stone stool stools stop stops
store storm storms story stove stows strap straw stream stressed strolls strop stub stun sub such
sued sugar suit sum sun sung sure swam swan swap sway sweet swim sword
tab table taco tag tail take tale tales talk tall tame tan tang tap tape taps tar tarot tart tarts
task taste tea team tear Ted tee teem teen tell ten tenet tennis tent term test tests than that the
them then there they thin this three tide tides tidy tie tied tier tiger tile till Tim time timer
times timid tin tiny tip tips tire tired to toad toast today toe toga told toll Tom tomato tomb ton
tone tons too took tool tools toot top topaz topic tops torch tore torn toss tot total tow tower
town toy trace track trade trail train tram trams trap traps tray treat tree trek trial trim trio
trip trod troll trot true try tub tuba tube tug tulip tuna tune tunnel turn twig two
ugly under undo unit unite until unto up upon upset urge urn us use used user
vain vale van vase vast vat veil vein Venus very vest vet veto via view vile vine violet visa voice
void vole volt vote vow
wade wag wage wagon wait wake walk wall wand wander want war ward warder warm warn warts was wash
wasp watch water wave wax way ways we weak wear web wed weed week weep well went were west wet whale
what when where who why wide wife wig wild will win wind wine wing winter wire wise wish wit with
wizard woe woke wolf woman women won wonder won't wood wool word words wore work world worm worn wow
wrap wren write
yah yak yam yap yaps yard yarn yaw yawn yaws yay ye year yell yes yet yo yoga yoke you young your
zap zeal zebra zero zest Zeus zip zone zoo zoom
