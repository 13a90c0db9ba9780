# Votes Carried by Floods

Wildlife sensors agree on a radio channel by running Paxos inside merged radio floods.
