serial,model
P-1001,slate-pro
P-1002,slate-pro
P-1003,slate-pro
P-1004,slate-pro
P-1005,slate-pro
K-2001,slate-kids
K-2002,slate-kids
