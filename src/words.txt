# The words that are played when the host gives no list. Their ends are chosen to overlap.
# The examples in help need serpent to be first, and cat, pen, toes and trust to be here.
serpent adder viper cobra python dragon snake asp

alone anchor arch ash aspen bramble branch cat chant charm chest
dear den dream earth echo eel elder ember enter era erase
gone heart heron honest hoard iron lantern leaf lemon
mask master meadow monster moon nest never north oasis onset opal orbit otter owl
pale pen perch pearl rain raven reed rest ripple river rope
scale sea silver stem stone storm stream
tale tempest thorn tide toes torch trust venom verse
