# Labyrinths for a Lawn

Lists the ways a single path can visit concentric rings without crossing itself.
