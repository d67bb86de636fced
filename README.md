# sauce

Shows and corrects the SAUCE 00.5 credits of bulletin board era files, and never changes the artwork.
