# Wedding Date Holds
`holds` answers a wedding photographer's inquiries with first and second holds on dates.
