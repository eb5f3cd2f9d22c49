# Learning an Old Bootloader

A UDP firmware server that works out how an unknown radio unit behaves while it sends it an image.
