# lapsync

Settings sync that survives a laptop being restored from a backup, or cloned. See SPEC.md.
