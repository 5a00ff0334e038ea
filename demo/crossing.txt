2 requests clash
menu/4: busy
menu/3: done
menu/4: done
