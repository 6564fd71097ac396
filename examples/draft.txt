C ? T|?
? ? ? ?
? ? ? ?
