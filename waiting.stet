// Random waiting times, made of stages that each end at a constant rate.

pub module
