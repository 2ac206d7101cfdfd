▀Eo°IШп╢·─У}Л╥ Б╕OYJj\вш≤mё-С=