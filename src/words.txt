# The words that are played when the host gives no list. Their ends are chosen to overlap.
serpent adder viper cobra python dragon snake asp

alone anchor arch ash aspen bramble branch chant charm chest
dear den dream earth echo eel elder ember enter era erase
gone heart heron honest hoard iron lantern leaf lemon
mask master meadow monster moon nest never north oasis onset opal orbit otter owl
pale perch pearl rain raven reed rest ripple river rope
scale sea silver stem stone storm stream
tale tempest thorn tide toes torch trust venom verse
