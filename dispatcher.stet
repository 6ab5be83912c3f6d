// Sends each emptied timber truck to a harvest site.
