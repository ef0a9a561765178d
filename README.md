# roles

Groups the nodes of a network that link to the same kinds of others.
