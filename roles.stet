// Groups the nodes of a network that link to the same kinds of others, by fitting a stochastic
// block model.

pub module

import ./src/network as networks

pub type Direction = networks.Direction
pub type Network = networks.Network
pub type NetworkError = networks.NetworkError
