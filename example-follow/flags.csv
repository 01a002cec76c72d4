flag,staging,production
new-checkout,on,on
gift-wrap,on,25%
