# crediter
Credits a panel's ten-second channel samples to broadcast programs, minute by minute.
