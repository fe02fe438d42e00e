// A transport for many senders that answer one receiver at the same instant. Receivers pace their
// senders with grants, and a full switch trims packets to their headers.

pub module

import ./src/network
import ./src/receiver
import ./src/sender
import ./src/settings
import ./src/switch
import ./src/wire

pub const header_size = wire.header_size

pub type Address = wire.Address
pub type MessageId = wire.MessageId
pub type Kind = wire.Kind
pub type Header = wire.Header
pub type BadPacket = wire.BadPacket

pub type Settings = settings.Settings
pub type Count = settings.Count
pub type Patience = settings.Patience
pub type Timeout = settings.Timeout
pub type Rate = settings.Rate
pub type Slack = settings.Slack

pub type Sender = sender.Sender
pub type MessageTooLarge = sender.MessageTooLarge

pub type Receiver = receiver.Receiver
pub type Message = receiver.Message

pub type Switch = switch.Switch
pub type QueueLimits = switch.QueueLimits
pub type Fate = switch.Fate

pub type Network = network.Network
pub type Fabric = network.Fabric
pub type Delay = network.Delay
pub type LossRate = network.LossRate
pub type Delivery = network.Delivery
