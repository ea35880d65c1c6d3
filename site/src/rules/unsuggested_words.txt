arsed bastardy bimbo bimbos boob boobies boobs bordello brothel brothels coital coitus coloreds
condom condoms copulate crap crapped crapper crappers crappier crapping crappy cretin cretins
cripple cripples douche douched douches erotic erotica erotics fagoting fannies fanny fart farted
farting farts floozies floozy frig frigged frigging frigs fut gigolo gigolos gimpy goddamn greaser
greasers gringo gringos gypsies gypster gypsters gypsy harlot harlotry harlots hooker hookers horny
hussies hussy imbecile jun labia limey limeys lynch lynched lyncher lynchers lynches lynching
mammies mammy mes mick micks midget midgets molest molested molester molests mongol mongols moron
moronic morons mun niggard niggards nipple nipples nooky nus nymphet nymphets nympho nymphos
orgasmic papist papists pecker peckers pederast penile perv pervert perverts pervs phalli phallic
phallus pimp pimped pimping pimps pissoir pissoirs ponce ponced ponces poncing poncy poof poofs
pubes pussier pussiest qty queer queers redneck rednecks schizo schizos scrota scrotal scrotum
sexpot sexpots sexting shagged shagging sheeny sissies sissy slattern sperm sperms strumpet testicle
tosser tossers trollop trollops vaginae vaginal vulva vulvae welshed welsher welshers welshes
welshing wench wenches whoreish
