// Who may do what. Everyone who is signed in may read the lab's whole record.
