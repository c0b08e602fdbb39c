# stable-names

Gives each board on a test host a name that lasts across reboots and reshuffled cables.
